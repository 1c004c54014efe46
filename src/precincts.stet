// One precinct, and the rules for changing it. Other modules can't write its fields.
import server/store
import ./values { Registered }

pub type Precinct { pub readonly registered: Registered }

pub Precinct is store.Row

pub fn Precinct.new(registered: Registered) -> Precinct { Precinct { registered } }

pub fn Precinct.set_registered(edit self, registered: Registered) { @registered = registered }
