import ../language/names
import ../plan { Department }
import ../rules/calendar { Calendar }
import ../rules/hours { Counting }
import ../state
import ./script { spelled }

pub view Departments() {
  <section class="card panel">
    <h2>"Conventions"</h2>
    <p class="hint">
      "How each department writes a date in figures, and counts its hours. A request's own words come first."
    </p>
    if state.departments.is_empty() {
      <p class="hint">"Departments appear here as you paste their requests."</p>
    }
    for department in state.departments { <DepartmentRow department={department}/> }
  </section>
}

view DepartmentRow(department: Department) {
  <div class="department">
    <h3>
      <span>{spelled(department.name)}</span>
      if department.to_choose > 0 {
        <span class="badge warning">"{department.to_choose} to choose"</span>
      }
    </h3>
    <select
      aria-label="Calendar of {department.name}"
      class.unset={department.conventions.calendar is none}
      value={department.conventions.calendar}
      on.change={state.set_calendar(department.name, value)}
    >
      <option value="">"Dates: not set"</option>
      for system in Calendar.all {
        <option value={system.name}>{names.calendar_name(system)}</option>
      }
    </select>
    <select
      aria-label="Hours of {department.name}"
      class.unset={department.conventions.counting is none}
      value={department.conventions.counting}
      on.change={state.set_counting(department.name, value)}
    >
      <option value="">"Hours: not set"</option>
      for system in Counting.all {
        <option value={system.name}>{names.counting_name(system)}</option>
      }
    </select>
  </div>
}
