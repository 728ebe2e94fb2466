// Teams are numbered from 0, in the order that they were registered.
pub type TeamId = Size
pub type Name = Text where 1 <= it.size <= 100
