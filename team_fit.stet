// Decides whether a team of interpreters lets everyone at an appointment understand everyone else.
// This is all that another project can import.
pub module

import ./src/bookings
import ./src/chains
import ./src/fit
import ./src/languages
import ./src/names
import ./src/newcomers
import ./src/routes
import ./src/speaking
import ./src/staffing
import ./src/suggestions

// Fails if the booking has no clear meaning. The claims in src/fit.stet say what a report means.
pub fn judge(booking: Booking) -> Report fails Mistake {
  claim same as fit.judge

  fit.judge(booking)
}

// Says whom to book from the roster and whom to release, and fails just when `judge` does. The
// claims in src/suggestions.stet say what a suggestion means.
pub fn suggest(booking: Booking) -> Suggestion fails Mistake {
  claim same as suggestions.suggest

  suggestions.suggest(booking)
}

// What the agency supplies.
pub type Booking = bookings.Booking
pub type Participant = bookings.Participant
pub type Interpreter = bookings.Interpreter
pub type Rules = bookings.Rules
pub type SoloMinutes = bookings.SoloMinutes
pub type Minutes = bookings.Minutes
pub type RelayLength = bookings.RelayLength
pub type Languages = bookings.Languages
pub type Language = languages.Language
pub type Modality = languages.Modality
pub type Direction = languages.Direction
pub type Name = names.Name

// What it gets back.
pub type Report = fit.Report
pub type Route = routes.Route
pub type Rest = routes.Rest
pub type Change = routes.Change
pub type Chain = chains.Chain
pub type Link = chains.Link
pub type TooMuch = speaking.TooMuch
pub type SetAside = staffing.SetAside
pub type Newcomer = newcomers.Newcomer
pub type Need = newcomers.Need
pub type Suggestion = suggestions.Suggestion
pub type Lineup = suggestions.Lineup
pub type Recruit = suggestions.Recruit
pub type Request = suggestions.Request
pub type UnmetRequest = suggestions.UnmetRequest
pub type Mistake = bookings.Mistake
