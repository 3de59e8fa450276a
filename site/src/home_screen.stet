// The first screen has the classes that a person teaches, and those that they've joined.
import ../../src/account
import ../../src/enrollment
import ./join_class_form { JoinClassForm }
import ./layout { Shell }
import ./search_box { SearchableJobs }
import ./taught_classes { TaughtClasses }

view HomeScreen() at "/" in Shell {
  live me = await Server.account.me()
  live joined = await Server.enrollment.classes()

  if @me.may_teach { <TaughtClasses/> } else { <h1>"Your jobs"</h1> }
  <SearchableJobs joined={@joined} may_search={not @me.may_teach}/>
  if not @me.may_teach { <JoinClassForm is_first={@joined.is_empty()}/> }
}
