// Converts between described floating-point layouts, and reports what each conversion loses.

pub module

import ./converter
import ./description
import ./forecast
import ./layout
import ./magnitude
import ./packing
import ./tally
import ./target

pub type Description = description.Description
pub type Field = description.Field
pub type LeadingBit = description.LeadingBit
pub type Negatives = description.Negatives
pub type NegativeExponents = description.NegativeExponents
pub type Reserved = description.Reserved
pub type Meaning = description.Meaning
pub type Pattern = description.Pattern
pub type Fields = description.Fields
pub type Signs = description.Signs
pub type Range = description.Range
pub type Order = description.Order
pub type BadDescription = description.BadDescription

pub type Layout = layout.Layout
pub type Value = layout.Value
pub type Content = layout.Content
pub type Magnitude = magnitude.Magnitude
pub type WordTooWide = layout.WordTooWide
pub type WrongSize = packing.WrongSize

pub type Converter = converter.Converter
pub type Options = converter.Options
pub type Rounding = target.Rounding
pub type Converted = target.Converted
pub type Outcome = target.Outcome
pub type Conversion = converter.Conversion
pub type Tally = tally.Tally
pub type Forecast = forecast.Forecast
pub type NoCounterpart = converter.NoCounterpart
