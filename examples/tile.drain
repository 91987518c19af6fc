# Corrugated plastic tile, in metres, hectares, and litres a second. Pipe sizes are in millimetres.
# The figures are only for illustration.

let drainage_rate = 10        # mm a day
let roughness = 0.016         # Manning's n
let ditch_level = 547.60
let freeboard = 0.30
let least_cover = 0.70
let plough_reach = 2.10

# Manning's formula, for a pipe that's running full.
let capacity(bore, slope) = 311.7 / roughness * (bore / 1000) ^ (8 / 3) * sqrt(slope)

catalog tile
  size  bore  label
   100   102  "4 in"
   150   152  "6 in"
   200   203  "8 in"
   250   254  "10 in"
   300   305  "12 in"

kind buried
  input length
  input ground_low            # at the downstream end
  input ground_high           # at the upstream end

  # Water gathers toward the outlet.
  area = own_area + sum(above.area)
  flow = area * drainage_rate / 8.64
  input grade = max(least_grade, (ground_high - ground_low) / length)
  input size = smallest tile where
    capacity(tile.bore, grade) >= flow and tile.size >= highest(above.size, 0)

  # Depth passes back upstream. The invert is the level of the bottom of the pipe.
  lowest_invert = if at_outlet then ditch_level + freeboard else below.invert_high
  available_depth = ground_low - lowest_invert
  depth_low = min(wanted_depth, available_depth)
  invert_high = ground_low - depth_low + grade * length
  depth_high = ground_high - invert_high

  check "enough cover": min(depth_low, depth_high) - size / 1000 >= least_cover
  check "within the plough's reach": max(depth_low, depth_high) <= plough_reach
  check "carries its flow": capacity(tile[size].bore, grade) >= flow

  material "{size} mm ({tile[size].label}) {wall} tile" in m = length
  material "{size} mm junction" = if branches > 1 then branches - 1 else 0
  material "{size} mm end cap" = if branches == 0 then 1 else 0

kind lateral like buried
  input spacing = 15
  own_area = length * spacing / 10000
  least_grade = 0.001
  wanted_depth = 1.1
  wall = "perforated"

kind main like buried
  input own_area = 0          # land that comes in by a surface inlet
  least_grade = 0.0008
  wanted_depth = 1.6
  wall = "solid"
  material "{size} mm rodent guard" = if at_outlet then 1 else 0

show area to 2, flow to 2, grade to 4, size, available_depth to 2, depth_low to 2, depth_high to 2
