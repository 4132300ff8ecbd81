// The rules that every change has to follow, with one file in rules/ for each subject. A file
// begins with its list of rules, and then has a function for each, which compares the saved rows
// from before a change with those after it.
//
// `keeps_rule` refuses a change that breaks its rule, and the `proved require` after it has the
// prover show that no route ever does. state.tests breaks each rule on purpose.
import server/members { Members }
import server/private_rows { Private }
import server/saved_state { Tx }
import ../share/phones
import ./access
import ./records { AnimalId, Hold, HouseholdId, Rewrite, Skip }
import ./roles { Role }
import ./state { NewsKey, PlaceKey, State }
import ./waitlist

part rules/access
part rules/holds
part rules/adoption
part rules/places
part rules/skips
part rules/records
part rules/history
part rules/news
