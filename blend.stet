// Adjusts a batch's recipe as it's mixed, so that the finished mix meets its target ranges. It
// learns each source's real makeup from assays of the mix, however late they arrive.

pub module

import ./inner/problem
import ./inner/setup

pub type Level = setup.Level
pub type Problem = problem.Problem
pub type Property = setup.Property
pub type Range = setup.Range
pub type Source = setup.Source
