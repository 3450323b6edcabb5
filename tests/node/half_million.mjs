// Describes half a million sloping floors of 36 points. It's run by slow/node_half_million.sh.

import assert from "node:assert/strict";
import { describeInPieces } from "../../tmp/node/readme.mjs";

const count = 500_000;
const steps = [0, 0.1, 0.2, 0.3, 0.4, 0.5];

const points = [], sizes = [], stations = [];
for (let i = 0; i < count; i++) {
  for (const x of steps) for (const y of steps) points.push({ x: i + x, y, z: 0.3 * x });
  sizes.push(36);
  stations.push({ x: i + 0.25, y: 0.25, z: 2 });
}

const found = describeInPieces(points, sizes, stations);
assert.equal(found.length, count);
found.forEach(({ center, plane }, i) => {
  const isRight = Math.abs(center.x - (i + 0.25)) < 1e-9
    && plane.name === "floor"
    && Math.abs(plane.dip - 16.6992) < 5e-5
    && Math.abs(plane.dipDirection - 270) < 1e-9;
  if (!isRight) assert.fail(`patch ${i} is wrong: ${JSON.stringify(found[i])}`);
});

console.log(`All ${count} answers are right.`);
