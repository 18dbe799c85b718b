import ../rules/line_text { amount_on }
import ../rules/lines { Line }
import ../state
import ./ideas { Suggestions }
import ./next_week { NextWeekButton }

pub view LeftoversScreen() {
  live left =
    state.lines.filter(line => line.left_over() > 0).sorted_by(line => -percent_left(line))
  live bought = @left.filter(line => line.coming_home() > 0)
  live kept = @left.filter(line => line.coming_home() == 0)

  <header>
    <hgroup>
      <h1>"Leftovers"</h1>
      <p>"What you'll have once the list is bought and every dinner is cooked."</p>
    </hgroup>
    <NextWeekButton/>
  </header>
  <Suggestions/>
  if @left.is_empty() { <p class="empty">"Nothing will be left over."</p> }
  <Shelf title="From this week's shopping" lines={@bought}/>
  <Shelf title="Still in the pantry" lines={@kept}/>
}

fn percent_left(line: Line) -> Int { 100 * line.left_over() / (line.at_home + line.coming_home()) }

view Shelf(title: Str, lines: [Line]) {
  if not lines.is_empty() {
    <div class="stack">
      <h2>{title}</h2>
      <ul class="tiles bare-list">
        for line in lines key line.key {
          <li class="paper leftover">
            <span class="jar" role="img" aria-label="{percent_left(line)}% left">
              <span class="level" style.height="{percent_left(line)}%"></span>
              <span class="picture">{line.picture}</span>
            </span>
            <div class="grow">
              <span class="name">{line.name}</span>
              <span class="amount">"{amount_on(line, line.left_over())} left"</span>
              <small>"of {amount_on(line, line.at_home + line.coming_home())}"</small>
            </div>
          </li>
        }
      </ul>
    </div>
  }
}
