#!/usr/bin/env python3
"""Has customers and agents act at once on a few tickets, through two copies of the server."""
import collections, random
from concurrent.futures import ThreadPoolExecutor
from desk import ADMIN, PORT, add_person, call, every_item, ok, server

STEPS = 60
statuses = collections.Counter()
readers = {}  # By the id of each message that was accepted.
questions, answered = set(), set()


def send(rng, token, path, body=None):
    status, reply = call(token, path, body, port=PORT + rng.randrange(2))
    statuses[status] += 1
    assert status in (200, 201, 409), (path, status, reply)  # 409 is for a view that's gone stale.
    return reply if status < 300 else None


def act_as_customer(seed, person, token):
    rng, tickets = random.Random(seed), []
    for _ in range(STEPS):
        path = f"/tickets/{rng.choice(tickets)}/messages" if tickets and rng.random() < 0.9 else "/tickets"
        sent = send(rng, token, path, {"body": "Help"})
        tickets.append(sent["ticket_id"])
        readers[sent["id"]] = [person]
        questions.add(sent["id"])

        # Staff find them in some ticket, and in each only once, whatever is being moved meanwhile.
        found = [ticket["id"] for ticket in send(rng, ADMIN, f"/tickets?participant={person}")["items"]]
        assert found and found == sorted(set(found), reverse=True)


def divide(rng, token, message, quote):
    """Returns whether it made an excerpt."""
    division = {"question": message["id"], "parts": [{"quote": quote}]}
    if made := send(rng, token, f"/tickets/{message['ticket_id']}/divide", division):
        [excerpt] = made["excerpts"]
        readers[excerpt["id"]] = message["readers"]
        questions.add(excerpt["id"])
    return made is not None


def act_as_agent(seed, token):
    rng = random.Random(seed)
    for _ in range(STEPS):
        tickets = [ticket["id"] for ticket in send(rng, token, "/tickets")["items"]]
        if len(tickets) < 2:
            continue
        ticket, other = rng.sample(tickets, 2)
        message = rng.choice(send(rng, token, f"/tickets/{ticket}/messages")["items"])
        action = rng.choice(["merge", "split", "divide", "reply"])
        if action == "merge":
            send(rng, token, f"/tickets/{ticket}/merge", {"into": other})
        elif action == "split":
            send(rng, token, f"/tickets/{ticket}/split", {"messages": [message["id"]]})
        elif action == "divide":
            divide(rng, token, message, rng.choice(message["body"]))
        else:
            answers = [message["id"]] if message["is_waiting"] and rng.random() < 0.5 else []
            reply = {"body": "Looking", "to": message["readers"], "answers": answers}
            if sent := send(rng, token, f"/tickets/{ticket}/replies", reply):
                readers[sent["id"]] = message["readers"]
                answered.update(answers)


def messages_read_by(token):
    tickets = [ticket["id"] for ticket in every_item(token, "/tickets")]
    return [message for ticket in tickets for message in every_item(token, f"/tickets/{ticket}/messages")]


with server(PORT), server(PORT + 1):
    customers = [add_person("customer") for _ in range(6)]
    agents = [add_person("agent")[1] for _ in range(6)]
    with ThreadPoolExecutor(12) as pool:
        jobs = [pool.submit(act_as_customer, seed, *customer) for seed, customer in enumerate(customers)]
        jobs += [pool.submit(act_as_agent, seed, agent) for seed, agent in enumerate(agents)]
    print(dict(statuses))
    for job in jobs:
        job.result()

    # Twelve calls race to divide one question. Only one gets a quote, and only ten get a place.
    person, token = customers[0]
    for quotes, winners in [("a" * 12, 1), ("abcdefghijkl", 10)]:
        question = ok(token, "/tickets", {"body": "abcdefghijkl"}) | {"readers": [person]}
        with ThreadPoolExecutor(12) as pool:
            made = pool.map(lambda i: divide(random.Random(i), agents[i % 6], question, quotes[i]), range(12))
        assert sum(made) == winners
        readers[question["id"]] = [person]
        questions.add(question["id"])

    # Each message is in one ticket, and has the readers that it was sent with.
    everything = messages_read_by(ADMIN)
    assert sorted(message["id"] for message in everything) == sorted(readers)
    for person, token in customers:
        expected = sorted(message for message, allowed in readers.items() if person in allowed)
        assert sorted(message["id"] for message in messages_read_by(token)) == expected

    # Staff find each customer in just the tickets that their messages have ended up in.
    for person, _ in customers:
        theirs = {message["ticket_id"] for message in everything if person in readers[message["id"]]}
        found = [ticket["id"] for ticket in every_item(ADMIN, f"/tickets?participant={person}")]
        assert found == sorted(theirs, reverse=True)

    # Just the questions that no reply named are waiting, both in their threads and in the queue.
    assert {m["id"] for m in everything if m["is_waiting"]} == questions - answered
    waiting = collections.Counter((m["ticket_id"], m["author_id"]) for m in everything if m["is_waiting"])
    queue = {(e["ticket_id"], e["customer_id"]): e["unanswered"] for e in every_item(ADMIN, "/queue")}
    assert queue == waiting
