// What the page starts with. Some of these clauses go too far, so that there's something to find.
import ./clauses { Clause }
import ./rulebook { Rulebook }

pub fn starter_clauses() -> Rulebook {
  Rulebook([
    Clause { target: :written([";"]), effect: :silence, next: :edge },
    Clause { target: :written(["(", ")"]), effect: :silence, quoting: :outside },
    Clause { target: :written(["\{", "}", "\""]), effect: :shorten },
    Clause { target: :written(["<="]), effect: :rename(["at", "most"]) },
    Clause { target: :capitals, effect: :silence },
    Clause { target: :written(["_"]), effect: :silence, previous: :name, next: :name },
    Clause { target: :indentation, effect: :silence, depth: :same },
  ])
}

pub table Example | label: Str   | code: Str {
  javascript      | "JavaScript" | javascript_code
  python          | "Python"     | python_code
  rust            | "Rust"       | rust_code
}

const javascript_code = """
  function charge(order, userId) \{
    if (order.total <= 0) return;
    if (order.isGift) \{
      cost = (base + wrap) * rate;
    } else \{
      cost = base + wrap * rate;
    }
    log("Paid, thanks!", cost);
    notify(userId);
    notify(user_id);
  }
  """

const python_code = """
  def drain(self, queue):
      limit = MAX_JOBS
      for job in queue[:limit]:
          if job.is_ready():
              self.send(f"job \{job.id}")
              self.count += 1
          self.seen.add(job)
          self.count += 1
      done = len(queue) <= limit
      self.close()
      self.close
  """

const rust_code = """
  fn first<'a>(items: &'a [Item]) -> Option<&'a Item> \{
      let found = items.iter().find(|it| it.size <= 9)?;
      if found.is_stale() \{
          Some(found);
      } else \{
          Some(found)
      }
  }
  """
