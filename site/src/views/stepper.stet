import icons { Icon }
import ../rules/units { People }

// Sets a number of people. `subject` finishes each control's name, as in "People for Tacos".
pub view Stepper(people: People, subject: Str, on.change: People) {
  fn step(by_how_many: Int) {
    if People.of(people + by_how_many) is some(next) { on.change(next) }
  }

  <span class="stepper">
    <button
      type="button"
      class="ghost icon"
      aria-label="One fewer {subject}"
      disabled={People.of(people - 1) is none}
      on.click={step(-1)}
    >
      <Icon name={icons.minus}/>
    </button>
    <Icon name={icons.users}/>
    <input
      inputmode="numeric"
      aria-label="People {subject}"
      value={people}
      on.change={on.change(value)}
    />
    <button
      type="button"
      class="ghost icon"
      aria-label="One more {subject}"
      disabled={People.of(people + 1) is none}
      on.click={step(1)}
    >
      <Icon name={icons.plus}/>
    </button>
  </span>
}
