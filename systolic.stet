// An invented processor that multiplies matrices by marching rows through a grid of multipliers.
//
// Choose a Design, and build a Program for it. `run` returns the product, a Timeline says what each
// cell did on each cycle, and a Simulation shows the numbers moving.

pub module

import ./comparison
import ./design
import ./fast
import ./matrix
import ./product
import ./program
import ./schedule
import ./simulation
import ./timeline

pub type Matrix<T: Plain> = matrix.Matrix<T>
pub type UnevenRow = matrix.UnevenRow

pub type Design = design.Design
pub type Side = design.Side
pub type Count = design.Count
pub type Bits = design.Bits
pub type Speed = design.Speed
pub type Shape = design.Shape
pub type Axis = design.Axis
pub type Tiling = design.Tiling

pub type Program = program.Program
pub type Refusal = program.Refusal
pub type BadGroupSize = program.BadGroupSize
pub type Schedule = schedule.Schedule
pub type Step = schedule.Step
pub type Load = schedule.Load
pub type Pass = schedule.Pass
pub type Store = schedule.Store
pub type Tile = schedule.Tile
pub type Cycle = schedule.Cycle

pub type Product = product.Product
pub type RunError = product.RunError
pub type Simulation = simulation.Simulation
pub type Cell = simulation.Cell

pub type Timeline = timeline.Timeline
pub type Activity = timeline.Activity
pub type Span = timeline.Span
pub type Tally = timeline.Tally

pub type Comparison = comparison.Comparison
pub type PlanCost = comparison.PlanCost

// The shape to build a Program for, in order to multiply these matrices.
pub fn shape_of(left: Matrix<i8>, right: Matrix<i8>) -> Shape fails RunError {
  product.shape_of(left, right)
}

// Runs a complete program on matrices of its shape.
pub fn run(instructions: Program, left: Matrix<i8>, right: Matrix<i8>) -> Product fails RunError {
  claim succeeds == product.can_run(instructions, left, right)
  claim if succeeds {
    result.is_exact(left, right, instructions.schedule.design.accumulator_bits)
  }

  fast.run(instructions, left, right)
}
