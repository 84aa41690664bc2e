// An invented processor that multiplies matrices by marching rows through a grid of multipliers.

pub module

import ./design
import ./matrix

pub type Matrix<T: Plain> = matrix.Matrix<T>
pub type UnevenRow = matrix.UnevenRow

pub type Design = design.Design
pub type Side = design.Side
pub type Count = design.Count
pub type Bits = design.Bits
pub type Shape = design.Shape
pub type Axis = design.Axis
pub type Tiling = design.Tiling
