// Holds the answers, so that even the State's own methods have to make a call to reach them.
// src/main.stet says who may make each, so a new function here needs a claim there.
import server/store

// It's generic so that nothing in this module can look at what it holds.
pub type Sealed<T> { answers: T }
pub Sealed<T: store.TablePart> is store.Tables

pub fn Sealed.new(take answers: T) -> Sealed<T> { Sealed { answers } }

pub fn Sealed.unseal(self) -> read T { @answers }

pub inline fn Sealed.change(edit self, make_edit: fn(edit T)) { make_edit(edit @answers) }
