// What came of asking a service about one check.
pub type Outcome =
  | passed
  | failed(details: List<Text>)
  | timed_out
  | unavailable  // every attempt met a temporary error
  | error(Text)  // an error that another attempt wouldn't mend
  | unfinished   // the check wasn't sent, or was interrupted
