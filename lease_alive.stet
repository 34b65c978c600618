// Traces what kept a mineral lease in force, and finds the next date it could lapse.
//
// Build a `Lease`, or read one with `Lease.from_json`, and pass it to `History.of`.
pub module

import ./src/grounds
import ./src/history
import ./src/lease
import ./src/timeline

// What a royalty office supplies.
pub type Lease = lease.Lease
pub type Well = lease.Well
pub type Clauses = lease.Clauses
pub type PrimaryTerm = lease.PrimaryTerm
pub type Grace = lease.Grace
pub type ProductionClause = lease.ProductionClause
pub type DrillingClause = lease.DrillingClause
pub type StoppageClause = lease.StoppageClause
pub type IdlePaymentClause = lease.IdlePaymentClause
pub type Production = lease.Production
pub type Drilling = lease.Drilling
pub type Stoppage = lease.Stoppage
pub type IdlePayment = lease.IdlePayment
pub type Ratification = lease.Ratification
pub type Finding = lease.Finding
pub type Outcome = lease.Outcome
pub type Name = lease.Name
pub type Names = lease.Names
pub type Months = lease.Months
pub type Days = lease.Days
pub type Volume = lease.Volume
pub type Money = lease.Money

// What it gets back.
pub type History = history.History
pub type Tract = history.Tract
pub type Period = history.Period
pub type Lapse = history.Lapse
pub type CloseCall = history.CloseCall
pub type CapUse = history.CapUse
pub type Basis = timeline.Basis
pub type Cap = timeline.Cap
pub type SetAside = grounds.SetAside
pub type Reason = grounds.Reason

// Why a lease can't be traced.
pub type Invalid = lease.Invalid
pub type NotBegun = history.NotBegun
pub type PastCalendar = grounds.PastCalendar
