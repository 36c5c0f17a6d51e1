// Revises a standing timber contract after beetle surveys. This is all that another project sees.

pub module

import ./src/cutting
import ./src/loss
import ./src/problem
import ./src/risk
import ./src/sale as sales
import ./src/substitutes
import ./src/timber as revisions
import ./src/units

// What the forester supplies.
pub type Sale = sales.Sale
pub type Contract = sales.Contract
pub type Clause = risk.Clause
pub type SoldStand = sales.SoldStand
pub type Lot = sales.Lot
pub type SalvagePrice = sales.SalvagePrice
pub type Stand = sales.Stand
pub type Status = sales.Status
pub type Stock = sales.Stock
pub type Survey = sales.Survey
pub type Damage = sales.Damage
pub type Harvest = sales.Harvest
pub type Acceptance = sales.Acceptance
pub type Decline = sales.Decline
pub type Extension = sales.Extension

// What comes back.
pub type Revision = revisions.Revision
pub type Loss = loss.Loss
pub type Party = risk.Party
pub type Ground = risk.Ground
pub type Harvested = cutting.Harvested
pub type Offer = substitutes.Offer
pub type Shortfall = substitutes.Shortfall
pub type Cut = cutting.Cut
pub type Kind = cutting.Kind
pub type Deadline = cutting.Deadline
pub type PriceChange = revisions.PriceChange
pub type Problem = problem.Problem
pub type Reason = problem.Reason

// Amounts.
pub type CubicMetres = units.CubicMetres
pub type Volume = units.Volume
pub type Money = units.Money
pub type Price = units.Price
pub type Days = sales.Days

// Fails if the sale's records contradict each other. src/timber.stet has its claims.
pub fn revise(sale: Sale) -> Revision fails Problem { revisions.revise(sale) }
