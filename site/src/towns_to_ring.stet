// The message that tells an engineer which towns to ring, since their edit changed those orders.
import calls { Seen }
import ../../share/kinds
import ../../src/reminders { ListedReminder }
import ./lasting_warning { LastingWarning }

pub view TownsToRing(reminder: ListedReminder) {
  // allow(unchecked-edit): Only their own edits change it, and each brings it into view again.
  <LastingWarning
    about={reminder.site}
    on.dismiss={await Server.reminders.dismiss(reminder.site_id, Seen.of(reminder.edit_id))}
  >
    <a href="/sites/{reminder.site_id}">{reminder.site}</a>
    ": Your edit changed the orders for {kinds.in_words(reminder.towns)}. The board won't ring anyone, so tell them."
  </LastingWarning>
}
