// Recovers a readable rule table from decision code that can only be called.

pub module

import ./core/space

pub type Field = space.Field
pub type Value = space.Value
pub type Input = space.Input
pub type Condition = space.Condition
pub type Region = space.Region
pub type BadField = space.BadField
pub type BadInput = space.BadInput
