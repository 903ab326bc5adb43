// A graph of signals, which are values that update whenever their sources do.

pub module

// The graph is in core/ so that the functions there with a `proved require` can be `internal`. If
// one were `pub`, every program that imports this package would have to repeat its proofs.
import ./core/graph
import ./core/report

pub type Graph = graph.Graph
pub type GraphId = graph.GraphId
pub type Collection = graph.Collection
pub type Signal = graph.Signal
pub type Source = graph.Source
pub type Switch = graph.Switch
pub type Display = graph.Display
pub type Frame = graph.Frame
pub type Problem = graph.Problem
pub type Report = report.Report
