import ./samples { Outline }

test "the ridge tells measured cells from signed ones, on generated masks" {
  outline = each(Outline.all)
  for seed in 0..20 {
    (sample, gap) = (samples.generated(outline, u32(seed)), Length.squared(u64(seed)))
    expect ridge_takes_measured(sample.grid, sample.mask, gap)
    expect ridge_refuses_signed(sample.grid, sample.mask, gap, List.filled(sample.mask.size, u8(7)))
  }
}
