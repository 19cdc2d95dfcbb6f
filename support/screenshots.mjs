#!/usr/bin/env node
// Answers the Screenshots port of site/src/screenshots.tests, a line of JSON for each call.
import assert from "node:assert";
import { readFileSync } from "node:fs";
import { createInterface } from "node:readline";
import { inflateSync } from "node:zlib";

// A PNG stores each byte as its difference from a guess, which the row's filter chooses.
function guess(filter, left, up, corner) {
  if (filter === 0) return 0;
  if (filter === 1) return left;
  if (filter === 2) return up;
  if (filter === 3) return (left + up) >> 1;
  const toLeft = Math.abs(up - corner);
  const toUp = Math.abs(left - corner);
  const toCorner = Math.abs(left + up - 2 * corner);
  return toLeft <= toUp && toLeft <= toCorner ? left : toUp <= toCorner ? up : corner;
}

function load(name) {
  const file = readFileSync(`tmp/screenshots/${name}.png`);
  const [width, height] = [file.readUInt32BE(16), file.readUInt32BE(20)];
  assert(file[24] === 8 && file[25] === 2 && file[28] === 0, "expected plain 8-bit RGB");

  const chunks = [];
  for (let at = 8; at < file.length; at += file.readUInt32BE(at) + 12) {
    if (file.toString("ascii", at + 4, at + 8) !== "IDAT") continue;
    chunks.push(file.subarray(at + 8, at + 8 + file.readUInt32BE(at)));
  }

  const rows = inflateSync(Buffer.concat(chunks));
  const stride = 3 * width;
  const rgb = Buffer.alloc(stride * height);
  for (let y = 0, from = 0, to = 0; y < height; y++) {
    const filter = rows[from++];
    for (let x = 0; x < stride; x++, to++) {
      const left = x >= 3 ? rgb[to - 3] : 0;
      const up = y > 0 ? rgb[to - stride] : 0;
      const corner = x >= 3 && y > 0 ? rgb[to - stride - 3] : 0;
      rgb[to] = rows[from++] + guess(filter, left, up, corner);
    }
  }

  return { width, height, at: (x, y) => rgb.readUIntBE(y * stride + 3 * x, 3) };
}

// A pixel belongs to a box if its center does.
function covers(boxes, column, row) {
  const [x, y] = [column + 0.5, row + 0.5];
  return boxes.some((it) => it.x <= x && x < it.x + it.width && it.y <= y && y < it.y + it.height);
}

function colors(name, inside, outside) {
  const shot = load(name);
  const found = new Set();
  for (const box of inside) {
    const bottom = Math.min(shot.height, box.y + box.height);
    for (let y = Math.max(0, Math.floor(box.y)); y < bottom; y++) {
      for (let x = 0; x < shot.width; x++) {
        if (covers([box], x, y) && !covers(outside, x, y)) found.add(shot.at(x, y));
      }
    }
  }

  return [...found].map((rgb) => `#${rgb.toString(16).padStart(6, "0")}`);
}

function difference(name, otherName, outside) {
  const [shot, other] = [load(name), load(otherName)];
  assert(shot.width === other.width && shot.height === other.height, "the sizes differ");
  for (let y = 0; y < shot.height; y++) {
    for (let x = 0; x < shot.width; x++) {
      if (shot.at(x, y) !== other.at(x, y) && !covers(outside, x, y)) return `${x}, ${y}`;
    }
  }

  return null;
}

const operations = { "Screenshots.colors": colors, "Screenshots.difference": difference };

for await (const line of createInterface({ input: process.stdin })) {
  const call = JSON.parse(line);
  console.log(JSON.stringify({ ok: "reset" in call ? null : operations[call.op](...call.args) }));
}
