// Someone as the page shows them. src/access.stet decides who is sent their address.
pub data Contact { key id: Text, name: Text, email: Text?, team: Text, topics: Text }
