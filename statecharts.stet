// Runs nested state machines on their own threads. README.md has an example to start from.

pub module

import ./chart
import ./vocabulary

pub trait Numbered = vocabulary.Numbered
pub trait Message = vocabulary.Message
pub trait Behavior = vocabulary.Behavior

pub type Read<E: Message> = vocabulary.Read<E>
pub type Send<E: Message> = vocabulary.Send<E>
pub type Address<E: Message> = vocabulary.Address<E>
pub type Refusal = vocabulary.Refusal

pub type StateRow<B: Behavior> = chart.StateRow<B>
pub type Row<B: Behavior> = chart.Row<B>
pub type Chart<B: Behavior> = chart.Chart<B>
pub type ChartError = chart.ChartError
