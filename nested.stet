// Packs classifications, such as place, industry and age, into one 64-bit key with a field for each
// level, so that every level of subtotal is reached by masking off digits.

pub module

import ./src/classification

pub type Classification = classification.Classification
pub type TreeError = classification.TreeError
