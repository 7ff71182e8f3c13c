// How far the mission has got with a station, as the tables show it.
import extra/data_table { Column, FilterOption }
import ../../share/mix { Progress }

pub fn progress_column() -> Column {
  options = Progress.all.map(it => FilterOption { value: it.name, label: it.label })
  data_table.column("progress", "Status", options: options)
}

pub view ProgressBadge(progress: Progress) {
  <span
    class="status"
    class.primary={progress is :observed}
    class.danger={progress is :refused | :unsafe}
  >
    {progress.label}
  </span>
}
