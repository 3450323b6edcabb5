// Whatever its patches are like, a survey has to get through if the heap can hold it and its
// answers, with a little to spare. It's run by test/node.sh, on a small heap.

import assert from "node:assert/strict";
import { getHeapStatistics } from "node:v8";
import { describePatches } from "../../tmp/node/dist/index.js";
import { describeInPieces } from "../../tmp/node/readme.mjs";

// The same numbers from 0 up to 1 come up in every run.
let seed = 1;
const random = () => (seed = (seed * 48_271) % 2_147_483_647) / 2_147_483_647;

// Returns patches of any proportions, with `fewest` to `most` points each, until there are enough.
function survey(fewest, most, pointCount) {
  const points = [], sizes = [], stations = [];
  while (points.length < pointCount) {
    const size = fewest + Math.floor(random() * (most - fewest + 1));
    const width = random(), depth = random() ** 3;
    for (let i = 0; i < size; i++) {
      points.push({ x: random(), y: width * random(), z: depth * random() });
    }

    sizes.push(size);
    stations.push({ x: 9 * random(), y: 9 * random(), z: random() - 0.5 });
  }

  return { points, sizes, stations };
}

// A point takes about 105 bytes, so these fill over half of the heap.
const manyPoints = (0.52 * getHeapStatistics().heap_size_limit) / 105;

function checkLargeSurvey(fewest, most) {
  const { points, sizes, stations } = survey(fewest, most, manyPoints);
  assert.equal(describeInPieces(points, sizes, stations).length, sizes.length);
}

// Pieces of any size give the answers that one call does, to the last bit, and refuse what it does.
function checkPieces(pointCount, pieceSize) {
  const { points, sizes, stations } = survey(0, 12, pointCount);
  const inPieces = (points, stations) => describeInPieces(points, sizes, stations, pieceSize);
  assert.deepEqual(inPieces(points, stations), describePatches(points, sizes, stations));

  const extra = { x: 0, y: 0, z: 0 };
  assert.throws(() => inPieces([...points, extra], stations), { tag: "points_left_over" });
  assert.throws(() => inPieces(points, [...stations, extra]), { tag: "too_many_stations" });
  if (pointCount === 0) return;

  assert.throws(() => inPieces(points.slice(1), stations), { tag: "points_missing" });
  assert.throws(() => inPieces(points, stations.slice(1)), { tag: "too_few_stations" });
}

for (const pointCount of [0, 1, 50, 2000]) {
  for (const pieceSize of [1, 7, 300, 100_000]) checkPieces(pointCount, pieceSize);
}

checkLargeSurvey(0, 72);
checkLargeSurvey(1000, 50_000);
console.log("Every survey got through.");
