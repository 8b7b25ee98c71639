// Who may do what.
import server/verbs

pub const manager_role = 3

pub type Manager = verbs.HasRole<Text, manager_role>
