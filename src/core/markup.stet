// How far one change has got on one sheet.
import server/store

pub type Stage = pending

pub type Markup { pub readonly stage: Stage = :pending }

pub Markup is store.Row, Equal

pub fn Markup.new() -> Markup { Markup {} }
