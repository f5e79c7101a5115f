// Fits an item with several parts to what its recipient accepts.

pub module

import ./model/content
import ./model/limits

pub type Value = content.Value
pub type Content = content.Content
pub type Condition = content.Condition

pub type Loss = limits.Loss
pub type Rule = limits.Rule
pub type Limit = limits.Limit
pub type Container = limits.Container
