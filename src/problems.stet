// The ways in which a request can be refused. A case's name is the "error" that the client gets.
import error
import json { Json }
import server/http { Request, Response }

pub table Problem     | status: u16 | message: Literal {
  unknown_term        | 404         | "There's no such term."
  name_taken          | 409         | "That name is already in use."
  cycle               | 409         | "That would make a term its own ancestor."
  too_many_synonyms   | 409         | "A term can have at most 1,000 synonyms."
  too_many_tags       | 409         | "An item can have at most 100 tags."
  item_breaks_group   | 409         | "An item would have two terms from one group."
  term_breaks_group   | 409         | "A term would count under two terms of one group."
  too_many_searches   | 409         | "A member can have at most 200 saved searches."
  member_has_access   | 409         | "Only the searches of a member with no access can be cleared."
  same_term           | 409         | "A term can't be merged into itself."
  term_was_split      | 409         | "That term has been split. Use one of the terms that it was split into."
  split_left_behind   | 409         | "Each term that it was split into has to go beneath the new broader term first."
  narrower_not_placed | 409         | "Each narrower term has to go beneath at least one of the new terms."
  not_narrower        | 409         | "That term isn't directly beneath the one being split."
  not_split           | 409         | "That term hasn't been split."
  not_a_choice        | 409         | "The old term wasn't split into that one."
  already_undone      | 409         | "That change has already been undone."
  changed_since       | 409         | "One of its terms has changed since. Put that right first."
  in_use              | 409         | "Something still depends on it."
}

// `details` name what's in the way. They go to the client, and aren't logged.
pub fn refusal(problem: Problem, details: [(Text, Text)] = []) -> error.Error {
  error.with_sentence(error.new(problem.status, code: "{problem}"), problem.message, details)
}

data ErrorJson is Json { error: Text, message: Text, details: Map<Text, Text> }

pub fn render(request: Request, failure: error.Error) -> Response {
  (message, details) = failure.sentence() else return http.coded_errors(request, failure)
  code = http.error_code(request, failure)
  body = ErrorJson { error: code, message, details: Map.of_pairs(details) }
  http.json(failure.status, json.encode(body))
}
