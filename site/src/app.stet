// Checks a game studio's privacy answers against what its components are recorded as collecting.
import calls { CallError }
import widgets/dialog
import ./frame { Frame }
import ./rules/draft { Draft }
import ./rules/game { Game }
import ./rules/setup { Setup }
import ./saving/saved_games { Saved }
import ./saving/unreadable
import ./screens/components
import ./screens/declaration
import ./screens/overview
import ./screens/questionnaire
import ./screens/releases
import ./studio

// Nothing that has been declared is deleted without asking.
claim before studio.delete_game(_) { dialog.confirm returned true }
claim never uses Saved.delete except [studio.delete_game]
claim before unreadable.delete(_) { dialog.confirm returned true }
claim never uses unreadable.erase except [unreadable.delete]
claim never uses Saved.drop_unreadable except [unreadable.delete]
claim before studio.withdraw(_, _) { dialog.confirm returned true }
claim never uses Game.withdraw except [studio.withdraw]

// Nor is a component or an option that the studio has added.
claim before studio.delete_added(_, _) { dialog.confirm returned true }
claim never uses Setup.delete_added except [studio.delete_added]

// No screen can change a record without saying which one it has shown.
claim never uses Setup.set_record except [Setup.replace_record]

// No screen judges an answer without the latest release, which says what's in doubt.
claim never uses Draft.findings except [Game.findings]

view NotFound(error: CallError) at else in Frame {
  <title>"Not found"</title>
  <h1>{error.message}</h1>
  <p><a href="/">"Go to the overview"</a></p>
}
