"""Writes a busy router's map to DIR/ordered.map, and the same lines to DIR/shuffled.map."""
import random
import sys

rng = random.Random(1)
lines = ["# Tunnels"]
label = 16
for _ in range(60_000):
    action = "pop" if rng.random() < 0.2 else f"swap {rng.randrange(16, 1 << 20)}"
    lines.append(f"{label} {action}")
    label += rng.randint(1, 4)

while len(lines) < 400_000:
    label += rng.randrange(4096)
    size, port = rng.randint(256, 4096), rng.randrange(48)
    lines.append(f"# A block for port {port}")
    if rng.random() < 0.05:
        lines.append(f"{label}-{label + size - 1} forward {port}")
    else:
        lines.extend(f"{label + k} forward {port}" for k in range(size))
    label += size

for name in ["ordered", "shuffled"]:
    with open(f"{sys.argv[1]}/{name}.map", "w") as file:
        file.write("\n".join(lines) + "\n")
    rng.shuffle(lines)
