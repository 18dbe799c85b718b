import icons { Icon }
import router
import widgets/dialog

// A form in a dialog, which asks before it throws away what was typed, here or in another tab.
// `is_outdated` means that what it edits has been changed since it was opened.
pub view Editor(
  title: Str,
  is_changed: Bool,
  is_outdated: Bool,
  can_delete: Bool,
  problem: Str,
  on.save,
  on.delete,
  on.close,
  children: view(),
  is_roomy: Bool = false,
) {
  task guard_changes {
    run while is_changed

    await router.ask_before_leaving("Leave without saving?")
  }

  action save() {
    skip if running

    if is_outdated {
      is_sure = await dialog.confirm(
        "Replace the newer version?",
        detail: "This has been changed since you opened it, perhaps in another tab.",
        accept: "Replace",
        decline: "Keep editing",
        is_destructive: true,
      )
      if not is_sure { return }
    }

    await on.save()
  }

  action leave() {
    skip if running

    if is_changed {
      is_sure = await dialog.confirm(
        "Discard your changes?",
        accept: "Discard",
        decline: "Keep editing",
        is_destructive: true,
      )
      if not is_sure { return }
    }

    await on.close()
  }

  <dialog.Dialog
    class={if is_roomy { "roomy" } else { "medium" }}
    aria-label={title}
    on.close={leave()}
  >
    <form on.submit={save()}>
      <h2>{title}</h2>
      children()
      if not problem.is_empty() { <p class="alert danger" role="alert">{problem}</p> }
      <footer>
        if can_delete {
          <button type="button" class="ghost danger delete" on.click={on.delete()}>
            <Icon name={icons.trash}/>"Delete"
          </button>
        }
        <button type="button" on.click={leave()}>"Cancel"</button>
        <button class="primary">"Save"</button>
      </footer>
    </form>
  </dialog.Dialog>
}
