"""The book that the scripts share, as the page saves it."""

# It's the Octavo of site/src/rules/fixtures.tests.
BOOK = {"height": 206, "width": 153, "block": 40, "cover": 5, "leaves": 200, "limit": 120}


def octavo(number=1, **changes):
    return {"id": number, "title": "Octavo", "book": BOOK, "openings": [100], "card": 2, **changes}
