"""The Python side of beta.stet."""
import random


def draw(stream: str, alpha: float, beta: float, count: int) -> list[float]:
    # A string seeds the generator through SHA-512, so it doesn't depend on PYTHONHASHSEED.
    generator = random.Random(stream)
    return [generator.betavariate(alpha, beta) for _ in range(count)]
