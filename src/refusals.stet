// Every way in which the routes refuse a request, and what the caller is told. A method of `Day`
// fails with a `Refusal`, and a route fails with its `error()`. No other file builds an error.
import error
import time

pub type Refusal =
  | stand_taken
  | name_taken
  | empty_stand
  | already_counted
  | not_counted
  | count_changed
  | has_sheep
  | no_shearers
  | signed_off
  | not_signed_off
  | rate_missing(run: Int)
  | carried_to_itself
  | bad_range(max_dates: Int)
  | no_shearers_in_range
  | open_day_in_range(time.Date)

pub fn Refusal.error(self) -> error.Error {
  (status, code, message) = answer_to(self)
  error.new(status, message, code)
}

table answer_to(refusal: Refusal) -> (u16, error.Sentence, error.Sentence) {
  :stand_taken             => (409, "stand_taken", "That stand already has a shearer.")
  :name_taken              => (409, "name_taken", "That shearer is already on another stand.")
  :empty_stand             => (404, "empty_stand", "That stand has no shearer.")
  :already_counted         => (409, "already_counted", "That run has already been counted out. Enter a recount to change it.")
  :not_counted             => (409, "not_counted", "That run hasn't been counted out.")
  :count_changed           => (409, "count_changed", "That run's latest count isn't the one that this recount replaces.")
  :has_sheep               => (409, "has_sheep", "That shearer has sheep to his name.")
  :no_shearers             => (404, "no_shearers", "That day has no shearers.")
  :signed_off              => (409, "signed_off", "That day is signed off. Reopen it to make a correction.")
  :not_signed_off          => (409, "not_signed_off", "That day isn't signed off.")
  :rate_missing(run)       => (409, "rate_missing", "There are sheep but no rate in run {run}.")
  :carried_to_itself       => (400, "bad_request", "A day can't be carried over to itself.")
  :bad_range(max_dates)    => (400, "bad_request", "The range has to be 1 to {max_dates} dates, with the earlier first.")
  :no_shearers_in_range    => (404, "no_shearers", "Those days have no shearers.")
  :open_day_in_range(date) => (409, "not_signed_off", "{spelled(date)} isn't signed off.")
}

// A refusal's message can hold numbers, but not a date.
fn spelled(date: time.Date) -> error.Sentence {
  year: error.Sentence = "{two_digits(date.year / 100)}{two_digits(date.year % 100)}"
  "{year}-{two_digits(date.month)}-{two_digits(date.day)}"
}

fn two_digits(number: Int) -> error.Sentence { "{number / 10}{number % 10}" }
