test "the area is that under the gradient which is drawn" {
  slices = 3000
  var areas: List<F64> = [0.0]
  for slice in 0..slices {
    areas.push(areas[slice] + F64(density((F32(slice) + 0.5) / F32(slices))))
  }

  for slice, area in areas {
    nearer_side = min(area, areas[slices] - area) / areas[slices]
    distance = F64(min(slice, slices - slice)) / F64(slices)
    expect (area_within(distance) - nearer_side).abs() < 0.000001
  }
}
