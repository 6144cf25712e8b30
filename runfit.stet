// Fits linear models to more rows than memory holds, from sums that can be merged.

pub module

import ./problem
import ./summary

pub type Summary = summary.Summary

pub type Problem = problem.Problem
pub type Cell = problem.Cell
