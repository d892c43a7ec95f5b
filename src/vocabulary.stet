// What the other tent has to say.
import ./lamp { Symbol }

pub type Message = List<Symbol>

// These are roughly in the order that they can first be spelled.
pub const words: List<Message> = parse_all("""
  at, ate, eat, tea, tee, an, ant, ten, net, tan, neat, tent, eaten,
  in, it, tie, tin, nine, teen, tint, me, am, aim, man, mat, team, time, mint, meet, name, item,
  is, sea, set, sit, east, mist, nest, mess, stem, steam, tents,
  on, to, no, one, moon, note, oats, soon, toast, stone, moss,
  air, rain, star, rest, tree, roam, storm, river, torn, roast,
  hat, hot, the, heat, home, moth, north, shoe, ash, hare,
  den, mud, red, dark, dirt, sand, road, dime, shed, drum,
  sun, hut, run, out, nut, south, tune, mouse, sound,
  can, cot, ice, scout, canoe, acorn, cocoa, torch, chat,
  lid, elm, late, trail, coal, cold, hill, cloud, lost,
  map, pot, camp, lamp, pine, rope, path, soup, sleep,
  log, peg, mug, night, light, signal, grass, gear,
  owl, wet, dew, wood, west, wind, water, dawn, swim,
  kit, oak, knot, hike, lake, pack, smoke, creek,
  fog, fir, fire, flag, flash, frog, fish, leaf,
  bug, bat, bear, boot, bunk, badge, blink, cabin,
  sky, dry, day, yarn, yawn, story, kayak, berry,
  van, cave, dive, stove, brave, cover, vine,
  jam, jar, jay, jug, joke, jump, juice,
  axe, fox, box, six, fix, wax, next,
  quit, quiet, quick, quail, squad, quilt,
  zip, doze, buzz, maze, quiz, blaze, cozy
  """)

pub const sayings: List<Message> = parse_all("""
  eat at ten, tea at ten, an ant ate, neat tent, ant in tent, tea in a tin, eat at nine,
  meet me at ten, tea time, mint tea, i am in a tent, mess tent, i see mist, it is time,
  see me at nine, moon is set, not so soon, toast is on, no moon, rain soon, more toast,
  i see a star, not a snore, storm is near, hot tea here, moth in tent, the north star,
  hear that, time to rest, send more tea, red moon, dinner is hot, mud in our tent, sun is out,
  our turn, hot cocoa, scouts out, canoe at ten, i am cold, all is calm, lost a shoe, lamp is dim,
  pass the soup, go to sleep, lights out, good night, owl in the pine, wet socks, wake at dawn,
  hike at nine, check the knot, fire is out, frog in my boot, is that a bear, back to bed,
  are you awake, tell a story, over and out, stove is lit, bring the jam, tell a joke,
  fox in camp, fix the pegs, be quiet, come quick, zip the tent, bugs buzz
  """)

fn parse_all(entries: Str) -> List<Message> {
  entries.split(',').map(entry => lamp.parse_message(entry) else panic("not a message: {entry}"))
}
