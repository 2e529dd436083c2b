test "each sky lasts three meals, and the thirteenth meal begins a new day" {
  skies: List<Sky> = [:morning, :noon, :dusk, :night, :morning]
  expect Meal.all.map(meal => sky_for(:meal(meal))) == skies.flat_map(sky => [sky, sky, sky])
}
