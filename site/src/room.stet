// The reading room behind the books: paneled walls, and tall windows onto a snowy night.
import shading { Rgb, Vec2, abs, exp, floor, fract, noise, rgb, sin, smoothstep, vec2 }
import ./scene { Scene, box_distance, floor_y, repeat }

const moon_at = vec2(-560, 1060)
const moonlight = rgb(0.55, 0.8, 1.25)
const woodwork = rgb(0.017, 0.009, 0.019)
const sill_y: F32 = 70
const window_spacing: F32 = 1240

pub fn color_at(at: Vec2, scene: Scene) -> Rgb {
  // The wall stands a little way back, so its foot is higher in the picture than the table's.
  wall_foot = floor_y + 70
  if at.y < wall_foot { return floorboards(vec2(at.x, wall_foot - at.y)) }
  if at.y < sill_y { return paneling(at, scene) }

  in_bay = vec2(repeat(at.x - 580, window_spacing), at.y - 860)
  opening = vec2(in_bay.x, max(in_bay.y, 0)).length() - 390
  frame = woodwork * (1.5 + 0.5 * sin(max(opening, 0) * 0.22))
  wall = wallpaper(at).mix(frame, scene.cover(opening - 42))
  if opening > scene.pixel { return wall }
  wall.mix(outdoors(at, scene), scene.cover(max(opening, -glazing_bars(in_bay))))
}

fn wallpaper(at: Vec2) -> Rgb {
  lattice = abs(sin(at.x * 0.0507) + sin(at.y * 0.034))
  pattern = smoothstep(0.16, 0.04, lattice) + smoothstep(1.82, 1.92, lattice)
  rgb(0.03, 0.011, 0.028) * (1 + 0.5 * pattern)
}

// The panes are square below the arch, and form a fan inside it.
fn glazing_bars(at: Vec2) -> F32 {
  if at.y < 0 { return min(abs(abs(at.x) - 130), abs(repeat(at.y, 263))) - 6 }
  spoke = max(abs(vec2(abs(at.x), at.y).cross(shading.direction(1.05))), 130 - at.length())
  min(min(abs(at.length() - 130), spoke), at.y) - 6
}

fn outdoors(at: Vec2, scene: Scene) -> Rgb {
  far = rgb(0.014, 0.024, 0.062).mix(sky(at, scene), 0.35)
  hills = at.y - 270 - 130 * noise(vec2(at.x * 0.002, 3))
  view = town(at, sky(at, scene).mix(far, scene.cover(hills)), scene)
  view + moonlight * (snow(at, scene, 110) * 0.1 + snow(at, scene, 190) * 0.2)
}

fn sky(at: Vec2, scene: Scene) -> Rgb {
  dusk = rgb(0.012, 0.055, 0.16).mix(rgb(0.002, 0.012, 0.065), smoothstep(200, 1150, at.y))
  drift = vec2(at.x * 0.0016 + scene.time * 0.015, at.y * 0.006)
  clouds = smoothstep(0.45, 0.9, noise(drift) * 0.7 + noise(drift * 2.7) * 0.3)
  from_moon = (at - moon_at).length()
  halo = exp(-from_moon / 190) * 0.2 + clouds * (0.014 + 0.1 * exp(-from_moon / 400))
  moon = rgb(1.5, 1.6, 1.7) * (1.1 - 0.3 * smoothstep(0.4, 0.8, noise(at * 0.035)))
  (dusk + moonlight * halo).mix(moon, scene.cover(from_moon - 58))
}

// A row of gables with snow on them, and here and there a lit window.
fn town(at: Vec2, behind: Rgb, scene: Scene) -> Rgb {
  roof = above_roof(at)
  in_pane = vec2(repeat(at.x, 40), repeat(at.y, 50))
  pane = box_distance(in_pane, vec2(5, 8))
  is_lit = above_roof(at - in_pane) < -35 and chance(at / vec2(40, 50) + 0.5) > 0.8
  house = rgb(0.007, 0.011, 0.03)
    .mix(rgb(0.3, 0.15, 0.04), if is_lit { scene.cover(pane) } else { 0 })
    .mix(moonlight * 0.12, scene.cover(-roof - 9))
  behind.mix(house, scene.cover(roof))
}

fn above_roof(at: Vec2) -> F32 {
  at.y - 190 - 110 * chance(vec2(at.x / 120 + 0.5, 0)) + abs(repeat(at.x, 120)) * 0.8
}

// One flake falls in each cell of a grid, and a wider grid looks nearer.
fn snow(at: Vec2, scene: Scene, spacing: F32) -> F32 {
  grid = at / spacing + vec2(0.2 * sin(scene.time * 0.4 + at.y * 0.004), scene.time * 0.25)
  flake = vec2(chance(grid), chance(grid + 37)) * 0.8 + 0.1
  smoothstep(0.03, 0.008, (grid.map(fract) - flake).length())
}

// A random number that's the same throughout each unit square.
fn chance(at: Vec2) -> F32 {
  shading.random((floor(at.x) + floor(at.y) * 157).to_int_clamped(-9_000_000, 9_000_000))
}

fn paneling(at: Vec2, scene: Scene) -> Rgb {
  panel = box_distance(vec2(repeat(at.x - 580, window_spacing / 3), at.y + 290), vec2(160, 260))
  molding = scene.cover(abs(panel) - 3) * 0.6 - scene.cover(abs(panel + 9) - 6) * 0.35
  sill = scene.cover(sill_y - 26 - at.y) * 1.3 - smoothstep(sill_y - 70, sill_y - 26, at.y) * 0.4
  woodwork * (1.1 + molding + sill)
}

// Here y is the distance forward from the wall.
fn floorboards(at: Vec2) -> Rgb {
  across = (at.x - 640) / (at.y + 330) * 2.2
  seam = smoothstep(0, 0.025, abs(repeat(across, 1)))
  grain = 0.6 + 0.3 * chance(vec2(across, 0)) + 0.25 * noise(vec2(across * 14, at.y * 0.01))
  rgb(0.04, 0.022, 0.016) * (grain * (0.5 + 0.5 * seam) * (0.35 + smoothstep(30, 190, at.y) * 0.65))
}
