part of savings

proof fn saves_no_more(study: Study, narrow: Sample, wide: Sample) {
  require is_true_sample(study, narrow), is_true_sample(study, wide), narrow.gap <= wide.gap
  claim wide.balance.recovered <= narrow.balance.recovered

  hot = study.hot.flows
  cold = study.cold.flows
  prove every t: Degrees {
    slide.surplus(hot, cold, narrow.gap, t.units) <= slide.surplus(hot, cold, wide.gap, t.units)
  }
}
