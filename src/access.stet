// Who may see and do what. An export that takes `Staff` is for the desk and the owners. The others
// get their rows from these functions, and don't test the user themselves.
import server/backend { User }
import server/private_rows { Private }
import ./order { Customer }
import ./roles { Role }
import ./state { Loom, State }

pub fn is_desk(user: User) -> Bool { user.role >= Role.desk.rank() }

// Everyone in the workshop sees every loom. They're by id, in the order that they were added.
pub fn looms(db: State, _user: User) -> Map<Text, Loom> { db.looms.all().to_map() }

// ## Customers
// Their rows are private, and belong to the desk as a whole.

pub fn for_the_desk(customer: Customer) -> Private<Customer> { Private("desk", customer) }
