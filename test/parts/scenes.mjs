// Writes scenes as the page saves them. Times are in seconds, and distances in meters.
const costumes = ["sky", "lime", "orchid", "lemon", "mint", "peach", "lavender", "ivory"];

export const several = (count, make) => Array.from({ length: count }, (_, i) => make(i));

const spot = (meters, degrees) => ({ radius: Math.round(1000 * meters), bearing: degrees * 1_000_000 });
const cue = (start, length, what) => ({ start: Math.round(100 * start), length: Math.round(100 * length), what });

export const turn = (start, length, degrees) =>
  cue(start, length, { direction: "clockwise", degrees, ease_in: 0, ease_out: 0 });
export const walk = (start, length, meters, degrees) =>
  cue(start, length, { frame: "stage", mark: spot(meters, degrees) });
export const actor = (name, meters, degrees, cues = []) => ({ name, opening: spot(meters, degrees), moves: { cues } });
export const doorway = (name, meters, degrees) => ({ name, kind: "doorway", spot: spot(meters, degrees), width: 1000 });

export const scene = ({ disk = [], ring = [], scenery = [], actors = [] }) => ({
  title: "On paper",
  revolve: { rims: { disk: 3000, ring: 5000 }, disk_turns: { cues: disk }, ring_turns: { cues: ring } },
  limit: 50,
  scenery,
  actors: actors.map((it, i) => ({ ...it, costume: costumes[i] })),
});
