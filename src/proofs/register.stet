// Why refiled pictures keep their order.
part of register

proof fn filing_keeps_order(pictures: [Picture], correction: Correction, layers: Layers) {
  require every picture in pictures { is_filed_by(picture, correction, layers) }
  claim keeps_order(pictures)

  prove every upper in pictures {
    every lower in pictures {
      if upper.label.measured <= lower.label.measured { upper.depth <= lower.depth }
    }
  } by {
    samples_keep_their_order(correction, upper.label.measured, lower.label.measured)
  }
}
