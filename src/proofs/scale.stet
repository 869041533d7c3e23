// The lemmas that accuracy.stet needs about the scale's private parts.
part of scale

pub proof fn hits_are_all_but_the_ends(signals: [Signal]) {
  require is_one_vehicle(signals) and not has_standstill(signals)

  spec hits = hits_in(signals)
  claim hits.size == signals.size - 2
  claim every i, hit in hits {
    signals[i + 1] == Signal { at: hit.at, event: :hit(hit.strip, hit.load) }
  }
}

pub proof fn steady_hits_are_measured_exactly(
  signals: [Signal],
  spacings: [Spacing],
  speed: Speed,
) {
  require is_one_vehicle(signals) and not has_standstill(signals)
  require is_steady(signals, spacings, speed) and speed <= 15 and spacings.size < max_axles

  spec hits = hits_in(signals)
  claim is_within_a_day(hits)
  claim every i in 0..=spacings.size { is_transit_at(speed, transit_at(hits, i)) }
  claim every i, length in spacings { spacing_at(hits, i) == length }

  hits_are_all_but_the_ends(signals)
  prove every i in 0..=spacings.size { 0 <= spacings[..i].sum() <= 20_000 * i }
  prove every i in 0..hits.size { 0 <= time_of(hits, i) - time_of(hits, 0) <= 24h.micros() } by {
    spec position = spacings[..i / 2].sum() + i % 2 * strip_gap
    prove time_of(hits, i) - time_of(hits, 0) == micros_to_travel(position, speed)
  }

  prove every i in 0..=spacings.size { is_transit_at(speed, transit_at(hits, i)) } by {
    transit_survives_rounding(spacings[..i].sum(), speed)
  }

  prove every i, length in spacings { spacing_at(hits, i) == length } by {
    spacing_survives_rounding(spacings[..i].sum(), length, speed)
  }
}

// Whether that's the time between the strips at a speed of up to 15 km/h, to the microsecond.
spec fn is_transit_at(speed: Speed, micros: Int) -> Bool {
  micros >= 120_000 and 0 <= micros - micros_to_travel(strip_gap, speed) <= 1
}

proof fn transit_survives_rounding(position: Int, speed: Speed) {
  require position >= 0 and speed <= 15

  spec transit = micros_to_travel(position + strip_gap, speed) - micros_to_travel(position, speed)
  claim is_transit_at(speed, transit)
}

proof fn spacing_survives_rounding(position: Int, length: Spacing, speed: Speed) {
  require position >= 0 and speed <= 15

  spec a = micros_to_travel(position, speed)
  spec b = micros_to_travel(position + strip_gap, speed)
  spec c = micros_to_travel(position + length, speed)
  spec d = micros_to_travel(position + length + strip_gap, speed)
  claim nearest(strip_gap * (c - a + d - b), b - a + d - c) == length

  spec apart = c - a + d - b
  spec transits = b - a + d - c

  // Each time is out by less than a microsecond, which moves the answer by under half a mm.
  prove (apart * speed.units - 72_000 * length).abs() < 300
  prove (transits * speed.units - 36_000_000).abs() < 300
  prove (length * (transits * speed.units) - 36_000_000 * length).abs() <= 6_000_000
  prove transits > 0 and (2 * length - 1) * transits < 1_000 * apart < (2 * length + 1) * transits
}
