// Packs classifications, such as place, industry and age, into one 64-bit key with a field for each
// level, so that every level of subtotal is reached by masking off digits.

pub module

must only panic explicitly

import ./src/breakdown
import ./src/cells
import ./src/classification
import ./src/cube
import ./src/keys
import ./src/layout
import ./src/release
import ./src/rules
import ./src/tables
import ./src/tally

pub type Classification = classification.Classification
pub type TreeError = classification.TreeError

pub type Key = keys.Key
pub type Code = keys.Code
pub type Grain = keys.Grain

pub type Layout = layout.Layout
pub type TooWide = layout.TooWide
pub type RepeatedClassification = layout.RepeatedClassification
pub type LookupError = layout.LookupError
pub type ForeignKey = layout.ForeignKey
pub type OtherClassifications = layout.OtherClassifications

pub type Total = cells.Total
pub type Cell = cells.Cell
pub type Table = tables.Table
pub type Label = tables.Label
pub type GrainError = tables.GrainError
pub type Tally = tally.Tally
pub type Cube = cube.Cube
pub type Breakdown = breakdown.Breakdown
pub type Child = breakdown.Child

pub type Release = release.Release
pub type Line = release.Line
pub type ThresholdTooLow = release.ThresholdTooLow
pub type HeadlineError = release.HeadlineError
pub type SmallHeadline = release.SmallHeadline
