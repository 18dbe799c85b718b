import ../rules/keeping { leftover_of }
import ../rules/line_text { amount_on }
import ../rules/lines { Line }
import ../state
import ./ideas { Suggestions }
import ./next_week { NextWeekButton }

// The part of a line's leftovers that's on one shelf.
data Jar { line: Line, grains: Int, frozen: Int = 0 }

data Shelves { wont_keep: List<Jar> = [], bought: List<Jar> = [], in_pantry: List<Jar> = [] }

fn shelve(lines: [Line]) -> Shelves {
  var shelves = Shelves {}
  for line in lines {
    left = leftover_of(line, line.coming_home())
    if left.wont_keep > 0 { shelves.wont_keep.push(Jar { line, grains: left.wont_keep }) }
    rest = Jar { line, grains: left.will_keep, frozen: left.frozen }
    if line.coming_home() > 0 and left.will_keep > left.frozen {
      shelves.bought.push(rest)
    } else if left.will_keep > 0 {
      shelves.in_pantry.push(rest)
    }
  }

  shelves
}

pub view LeftoversScreen() {
  live shelves = shelve(state.lines)

  <header>
    <hgroup>
      <h1>"Leftovers"</h1>
      <p>"What you'll have once the list is bought and every dinner is cooked."</p>
    </hgroup>
    <NextWeekButton/>
  </header>
  <Shelf title="Won't keep" jars={@shelves.wont_keep} is_urgent={true}/>
  <Suggestions/>
  if @shelves == (Shelves {}) { <p class="empty">"Nothing will be left over."</p> }
  <Shelf title="From this week's shopping" jars={@shelves.bought}/>
  <Shelf title="Still in the pantry" jars={@shelves.in_pantry}/>
}

fn percent_left(jar: Jar) -> Int {
  100 * jar.grains / (jar.line.at_home + jar.line.coming_home())
}

view Shelf(title: Str, jars: [Jar], is_urgent: Bool = false) {
  if not jars.is_empty() {
    <div class="stack shelf" class.urgent={is_urgent}>
      <h2>{title}</h2>
      <ul class="tiles bare-list">
        for jar in jars.sorted_by(it => -percent_left(it)) key jar.line.key {
          line = jar.line
          <li class="paper leftover">
            <span class="jar" role="img" aria-label="{percent_left(jar)}% left">
              <span class="level" style.height="{percent_left(jar)}%"></span>
              <span class="picture">{line.picture}</span>
            </span>
            <div class="grow">
              <span class="name">{line.name}</span>
              <span class="amount">"{amount_on(line, jar.grains)} left"</span>
              <small>"of {amount_on(line, line.at_home + line.coming_home())}"</small>
              if jar.frozen > 0 {
                <span class="badge frozen">"{amount_on(line, jar.frozen)} frozen"</span>
              }
            </div>
          </li>
        }
      </ul>
    </div>
  }
}
