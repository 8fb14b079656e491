import uploads
import ../backup

pub view RestoreButton(...button) {
  <uploads.FileButton
    accept=".json,application/json"
    multiple={false}
    on.files={for file in value { backup.restore(file) }}
    ...
  >
    "Restore a backup"
  </uploads.FileButton>
}
