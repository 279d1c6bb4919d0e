// Lemmas for the claims in report.stet.
part of report

proof fn listing_is_found(text: [u8], listing: Listing, state: State, days: DateRange) {
  require is_merged_file(text, listing, state, days)
  claim any found: Listing { is_merged_file(text, found, state, days) }
}
