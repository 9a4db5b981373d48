test "the area is that under the gradient which is drawn" {
  slices = 3000
  var areas: List<F64> = [0.0]
  for slice in 0..slices {
    areas.push(areas[slice] + F64(density((F32(slice) + 0.5) / F32(slices))))
  }

  for slice, area in areas {
    expect (area_before(F64(slice) / F64(slices)) - area / areas[slices]).abs() < 0.000001
  }
}
