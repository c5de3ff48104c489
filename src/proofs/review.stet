// The terms and lemmas behind review.stet's claims.
part of review

// True if `places` has the position in `open` of each of the group's shares, and leaves none out.
spec fn are_places(places: [Size], shares: [Charge], group: Group, open: [Charge]) -> Bool {
  places.size == shares.size
    and (every at, place in places {
      place < open.size and group.holds(open[place]) and shares[at] == group.share_of(open[place])
    })
    and every place in 0..open.size { not group.holds(open[place]) or places.has(place) }
}
