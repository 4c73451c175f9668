"""The Python side of old_system.stet. It converts values, and leaves every decision to the old module."""

from contextlib import contextmanager
from datetime import datetime, time

import seller_rating
from stet import Badge, Classification, OldRating, Outcome, UnknownYear


def to_datetime(local):
    hour, minute, second, ms = local.time
    return datetime.combine(local.date, time(hour, minute, second, ms * 1000))


def to_old_order(order):
    shipped_at, cancellation = order.shipped_at, order.cancellation
    return seller_rating.Order(
        placed_at=to_datetime(order.placed_at),
        shipped_at=to_datetime(shipped_at) if shipped_at else None,
        cancelled_at=to_datetime(cancellation.at) if cancellation else None,
        cancelled_by=cancellation.party.value if cancellation else None,
    )


@contextmanager
def stet_failures():
    try:
        yield
    except seller_rating.UnknownYear as error:
        raise UnknownYear(error.year) from None


def classify(orders, today):
    with stet_failures():
        return [
            Classification(Outcome(seller_rating.classify(order, today)), seller_rating.ship_by(order.placed_at))
            for order in map(to_old_order, orders)
        ]


def rate(orders, today):
    with stet_failures():
        percent, badge = seller_rating.rate(map(to_old_order, orders), today)
    return OldRating(percent, Badge(badge) if badge else Badge.no_badge)
