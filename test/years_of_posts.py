#!/usr/bin/env python3
"""Fills the built server with years of posts, slips and copies a reveal, and checks what outlasts a kill."""
import contextlib
import datetime
import json
import os
import subprocess
import time
import urllib.request

URL = os.environ["URL"]
EMAIL, PASSWORD = "lead@example.com", "a-long-test-password"
NEWS_COUNT, POSTS_EACH = 200, 10

browser = urllib.request.build_opener(urllib.request.HTTPCookieProcessor())


def call(export, **arguments):
    headers = {"content-type": "application/json", "origin": URL}
    request = urllib.request.Request(f"{URL}/_calls/{export}", json.dumps(arguments).encode(), headers)
    return json.load(browser.open(request, timeout=30))


@contextlib.contextmanager
def server():
    settings = {**os.environ, "ADMIN_EMAIL": EMAIL, "ADMIN_PASSWORD": PASSWORD}
    process = subprocess.Popen([os.environ["PROGRAM"]], env=settings, stderr=subprocess.DEVNULL)
    try:
        for _ in range(300):
            with contextlib.suppress(OSError):
                browser.open(f"{URL}/healthz", timeout=5)
                break
            time.sleep(0.1)
        call("account/sign_in", email=EMAIL, password=PASSWORD)
        yield
    finally:
        process.kill()
        process.wait()


def day(number):
    return str(datetime.date(2100, 1, 1) + datetime.timedelta(number))


def add_news_with_posts(first_day):
    """Returns the id of new news, and the ids of a run of daily posts that mention it."""
    news_id = call("news/add", typed={"title": "News"})
    typed = {"title": "Post", "notes": "word " * 200, "mentions": [news_id], "time": "09:15"}
    return news_id, [
        call("posts/add", channel="social", typed={**typed, "date": day(first_day + number)})
        for number in range(POSTS_EACH)
    ]


with server():
    me = call("planning/current")["team"][0]["id"]
    call("people/set_channel", id=me, channel="social", is_given=True)
    added = [add_news_with_posts(5 * number) for number in range(NEWS_COUNT)]
    plan = call("planning/current")
    for news_id, ids in added:
        call("news/choose_reveal", seen={"news": plan["news"][news_id], "post": plan["posts"][ids[0]]})
        for post_id in ids:
            reveals = [news_id] if post_id == ids[0] else []
            call("marks/ready", seen={"post": plan["posts"][post_id], "reveals": reveals})

    news_id, ids = added[0]
    started = time.monotonic()
    post = call("planning/current")["posts"][ids[0]]
    call("posts/move", seen={"post": post, "reveals": [news_id]}, date=day(5), new_time="09:00")
    print(f"Reading the plan and moving a reveal took {time.monotonic() - started:.3f} s.")

    started = time.monotonic()
    copy_id = call("posts/copy_to", id=ids[0], channel="social")
    print(f"Copying it took {time.monotonic() - started:.3f} s.")

with server():
    posts = call("planning/current")["posts"]
    assert posts.pop(copy_id) == {**posts[ids[0]], "id": copy_id, "stage": "draft"}
    assert call("posts/details", id=copy_id) == call("posts/details", id=ids[0])
    assert len(posts) == NEWS_COUNT * POSTS_EACH
    assert [post["id"] for post in posts.values() if post["stage"] != "ready"] == ids[1:5]
    assert [posts[post_id]["date"] for post_id in ids[1:]] == [day(n) for n in range(1, POSTS_EACH)]
    assert [posts[post_id]["time"] for post_id in ids] == ["09:00"] + ["09:15"] * (POSTS_EACH - 1)
