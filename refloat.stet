// Converts between described floating-point layouts, and reports what each conversion loses.

pub module

import ./description

pub type Description = description.Description
pub type Field = description.Field
pub type LeadingBit = description.LeadingBit
pub type Negatives = description.Negatives
pub type BadDescription = description.BadDescription
