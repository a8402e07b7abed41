test describe_limit {
  :supply      => "no excess demand"
  :region_cap  => "the region's cap"
  :bidder_cap  => "the bidder's cap"
  :eligibility => "eligibility"
}
