// A report's parts, or a preview's, with lines going down and grades across.
import ../../share/headcount { Headcount }
import ../../share/named_group { all_grades, all_lines, grade_names }
import ../../share/report_plan { Part }

// `outcome` draws what became of the part at that position.
pub view ReportGrid(counts: Headcount, parts: List<Part>, outcome: view(Int)) {
  live positions = Map.of(List.filled_by(parts.size, i => i), i => (parts[i].scope, i))
  live has_cells = parts.any(part => part.scope is :cell(_, _))
  live has_rests = parts.any(part => part.scope is :rest(_, _))

  <div
    class="report"
    class.summary={not @has_cells}
    role="region"
    aria-label="Lines and grades"
    tabindex="0"
  >
    <table>
      <thead>
        <tr>
          <th scope="col">"Line"</th>
          for grade in counts.grades key grade { <th scope="col">"Grade {grade}"</th> }
          if @has_rests { <th scope="col">"Rest"</th> }
          <th scope="col">{all_grades}</th>
        </tr>
      </thead>
      <tbody>
        for row in counts.rows {
          <tr>
            <th scope="row">{row.line}</th>
            for i, grade in counts.grades key grade {
              if @positions.get(:cell(row.line, grade)) is some(at) {
                <PartCell part={parts[at]}>outcome(at)</PartCell>
              } else {
                <td class="unasked">
                  if row.counts[i] == 0 {
                    "–"
                  } else {
                    {row.counts[i].with_noun("worker", "workers")}
                  }
                </td>
              }
            }
            if parts.find_where(part => part.scope is :rest(line, _) and line == row.line)
                is some(at) {
              <PartCell part={parts[at]}>outcome(at)</PartCell>
            } else if @has_rests {
              <td class="unasked">"–"</td>
            }
            if @positions.get(:line(row.line)) is some(at) {
              <PartCell part={parts[at]}>outcome(at)</PartCell>
            }
          </tr>
        }
      </tbody>
      <tfoot>
        <tr>
          <th scope="row">{all_lines}</th>
          for grade in counts.grades key grade {
            if @positions.get(:grade(grade)) is some(at) {
              <PartCell part={parts[at]}>outcome(at)</PartCell>
            }
          }
          if @has_rests { <td class="unasked">"–"</td> }
          if @positions.get(:factory) is some(at) {
            <PartCell part={parts[at]}>outcome(at)</PartCell>
          }
        </tr>
      </tfoot>
    </table>
  </div>
}

// A phone has no room for the columns' headings, so each cell has its own.
view PartCell(part: Part, children: view()) {
  <td class="part" class.edge={part.scope is :factory | :grade(_) | :line(_)}>
    if part.scope is :rest(_, grades) {
      <b class="grades always">"Rest: {grade_names(grades)}"</b>
    } else {
      <b class="grades">{part.scope.group().grades_label()}</b>
    }
    <small>{part.head_count.with_noun("worker", "workers")}</small>
    children()
  </td>
}

// How far a preview or a report has got. Its rests are only counted once they're known.
pub view PartProgress(label: Str, parts: List<Part>) {
  live tested = parts.count(part => part.ruling is not none)

  <label class="progress">
    if parts.is_empty() {
      "{label}…" <progress></progress>
    } else {
      "{label}: {@tested} of {parts.size} parts"
      <progress value={@tested} max={parts.size}></progress>
    }
  </label>
}

pub fn is_finished(parts: [Part]) -> Bool {
  not parts.is_empty() and parts.all(part => part.ruling is not none)
}
