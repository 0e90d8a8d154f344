// After a restore from a backup, a list's number may be another list's, or none's. So a screen
// keeps to the lines that it opened with, and says if that list is gone.
import icons { Icon }
import ../../src/contact { ContactList, Line }
import ./contact_form { tick_for }

// `list` is whichever has the screen's number now.
pub helper kept(list: ContactList?) {
  var first_lines = list?.lines

  pub live is_open = @first_lines is not none

  pub live lines = (@first_lines else []).map(line => {
    same_line(line, list?.lines else []) else Line { ..line, todo: :out_of_date }
  })

  pub live is_gone = list is not some(now)
    or now.lines.size != @lines.size
    or @lines.any(line => same_line(line, now.lines) is none)

  // An address may have a number that the log hasn't reached yet.
  task open_once_there {
    run while @first_lines is none and list is not none

    @first_lines = list?.lines
  }
}

// Returns the line that has the same setting, value and unit.
fn same_line(line: Line, lines: [Line]) -> Line? {
  lines.first_where(
    it => it.listed.setting.id == line.listed.setting.id and tick_for(it) == tick_for(line)
  )
}

pub view GoneNotice(buoy_id: Text) {
  <div class="alert danger" role="status">
    <Icon name={icons.history}/>
    <p>
      <strong>"This list is gone. "</strong>
      "A backup may have been restored. If you've already sent something from it, record the send by hand."
    </p>
    <a class="button" href="/buoys/{buoy_id}">"Go to the buoy"</a>
  </div>
}
