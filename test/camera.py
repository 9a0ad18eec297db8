"""The camera that the scripts film through: its noise, and the settings that describe it."""
import dataclasses
import math
import random

OFFSET = 100
COLORS = ["signal", "reference"]


@dataclasses.dataclass
class Camera:
    """`gain` is in electrons a count. With no `read_noise`, the program finds it from the darks."""

    saturation: int = 65535
    gain: float = 1
    read_noise: float | None = 1

    def count(self, light, is_noisy=True):
        """Draws a pixel's raw count, with shot and read noise."""
        noise = math.sqrt(max(light, 0) / self.gain + self.read_noise**2) if is_noisy else 0
        return round(OFFSET + random.gauss(light, noise))

    def color_settings(self, leakage=0):
        settings = {"saturation": self.saturation, "electrons_per_count": self.gain, "leakage": leakage}
        return settings if self.read_noise is None else settings | {"read_noise": self.read_noise}

    def settings(self, min_reference, **leakages):
        """The settings of a recording that has this camera for both colors. `leakages` are by the color that they land in."""
        return {"min_reference": min_reference} | {color: self.color_settings(leakages.get(color, 0)) for color in COLORS}
