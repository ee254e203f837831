// Operational transformation for nested maps and lists.

pub module

import ./src/fields
import ./src/path
import ./src/value

pub type Value = value.Value
pub type Fields = fields.Fields<Value>
pub type Fraction = value.Fraction

pub type Step = path.Step
pub type Path = path.Path
pub type ChildPath = path.ChildPath
