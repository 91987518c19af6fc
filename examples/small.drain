let rate = 10                           # a setting: mm of water a day
let litres(hectares) = hectares * rate / 8.64

catalog tile                            # the sizes that you can buy
  size  carries
  100   1.4
  150   4.2
  200   9.0

kind buried                             # what all the pipes have in common
  input length                          # the plan has to give this
  area = own_area + sum(above.area)     # gathered from the branches
  depth = if at_outlet then 1.5
    else below.depth - 0.3              # passed back from the pipe below
  input size = smallest tile where tile.carries >= litres(area)
  check "enough cover": depth - size / 1000 >= 0.7
  material "{size} mm tile" in m = length

kind lateral like buried
  own_area = length * 15 / 10000
  material "end cap" = 1

kind main like buried
  input inlet = 0                       # the plan may leave this blank
  own_area = inlet

show area, size, depth to 2             # the table's columns, and decimal places
