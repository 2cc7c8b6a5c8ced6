// What another project gets from `import scope/returns`.
pub module

import json
import ./src/events
import ./src/ledger
import ./src/names
import ./src/policy
import ./src/report
import ./src/tracker
import ./src/units

pub fn parse_policy(source: [u8]) -> Policy fails json.Error { policy.parse(source) }
pub fn parse_event(line: [u8]) -> Event fails json.Error { events.parse(line) }

// Leaves out the first `done` instructions, which staff have already carried out. `books` is the
// whole tracker, and not just its ledger. Callers may pass it by that name, so the name stays.
pub fn format_report(books: Tracker, done: Size = 0) -> Text { report.format(books, done) }

pub type Days = policy.Days
pub type HoldDays = policy.HoldDays
pub type Percent = policy.Percent
pub type Amount = policy.Amount
pub type Money = policy.Money
pub type Outcome = policy.Outcome
pub type Policy = policy.Policy
pub type PolicyId = policy.PolicyId
pub type Window = policy.Window

pub type Name = names.Name
pub type Trimmed = names.Trimmed

pub type Quantity = events.Quantity
pub type Event = events.Event
pub type Order = events.Order
pub type OrderItem = events.OrderItem
pub type Request = events.Request
pub type RequestItem = events.RequestItem
pub type NewWish = events.NewWish
pub type Scan = events.Scan
pub type Parcel = events.Parcel
pub type Inspection = events.Inspection
pub type NewTerms = events.NewTerms
pub type Match = events.Match
pub type Release = events.Release

pub type Tracker = tracker.Tracker
pub type HeldGoods = tracker.HeldGoods
pub type Notice = tracker.Notice
pub type Oddity = tracker.Oddity
pub type Decline = tracker.Decline
pub type Mistake = tracker.Mistake

pub type UnitId = ledger.UnitId
pub type Instruction = ledger.Instruction
pub type Task = ledger.Task
pub type Unmatched = ledger.Unmatched
pub type HoldEnd = ledger.HoldEnd
pub type Ledger = ledger.Ledger

pub type State = units.State
pub type Return = units.Return
pub type Wish = units.Wish
pub type Stage = units.Stage
pub type Change = units.Change
pub type Action = units.Action
pub type Reason = units.Reason
pub type Unit = units.Unit
