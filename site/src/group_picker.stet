// A month's head counts, with a box to tick for each line and each grade.
import ../../share/headcount { Headcount }
import ../../share/wages { Grade, Line }

pub view GroupPicker(headcount: Headcount, edit lines: List<Line>, edit grades: List<Grade>) {
  live has_every_line = headcount.rows.all(row => @lines.has(row.line))
  live has_every_grade = headcount.grades.all(grade => @grades.has(grade))

  <div class="stack">
    <div class="row">
      <button
        type="button"
        class="small"
        on.click={@lines = if @has_every_line { [] } else { headcount.lines() }}
      >
        if @has_every_line { "Clear lines" } else { "Tick all lines" }
      </button>
      <button
        type="button"
        class="small"
        on.click={@grades = if @has_every_grade { [] } else { headcount.grades }}
      >
        if @has_every_grade { "Clear grades" } else { "Tick all grades" }
      </button>
    </div>
    <Grid headcount={headcount} lines={edit @lines} grades={edit @grades}/>
    <p class="muted legend">"An amber 1 marks a worker who is alone in their line and grade."</p>
  </div>
}

view Grid(headcount: Headcount, edit lines: List<Line>, edit grades: List<Grade>) {
  <div class="picker">
    <table aria-label="Workers in each line and grade">
      <thead>
        <tr>
          <th scope="col"><span class="sr-only">"Line"</span></th>
          for grade in headcount.grades key grade {
            <th scope="col">
              <label>
                <input
                  type="checkbox"
                  checked={@grades.has(grade)}
                  on.change={@grades = with_tick(@grades, grade, checked)}
                />
                "Grade {grade}"
              </label>
            </th>
          }
        </tr>
      </thead>
      <tbody>
        for row in headcount.rows {
          <tr>
            <th scope="row">
              <label>
                <input
                  type="checkbox"
                  checked={@lines.has(row.line)}
                  on.change={@lines = with_tick(@lines, row.line, checked)}
                />
                {row.line}
              </label>
            </th>
            for i, grade in headcount.grades key grade {
              <Cell count={row.counts[i]} is_picked={@lines.has(row.line) and @grades.has(grade)}/>
            }
          </tr>
        }
      </tbody>
    </table>
  </div>
}

view Cell(count: Int, is_picked: Bool) {
  <td class.picked={is_picked and count > 0} class.alone={count == 1} class.vacant={count == 0}>
    if count == 0 { "–" } else { "{count.with_commas()}" }
  </td>
}

fn with_tick<T: Equal + Copy + Owned>(ticked: [T], item: T, is_ticked: Bool) -> List<T> {
  var others = ticked.filter(other => other != item)
  if is_ticked { others.push(item) }
  others
}
