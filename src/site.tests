fn is_on_site(home: Str, url: Str) -> Bool { Site(home).has(url) }

test is_on_site {
  "https://uni.edu/art/", "https://uni.edu/art/staff/ann.html"       => true
  "https://uni.edu/art/", "https://uni.edu/art?page=2"               => true
  "https://uni.edu/art/", "http://uni.edu/art/news"                  => true
  "https://uni.edu/art/", "https://uni.edu/arts/"                    => false
  "https://uni.edu/art/", "https://uni.edu/?from=/art/"              => false
  "https://uni.edu/art/", "https://uni.edu:8443/art/"                => false
  "https://uni.edu/art", "https://uni.edu/art/news"                  => true
  "https://uni.edu/art", "https://uni.edu/law"                       => false
  "https://uni.edu/art/Index.HTML?a=b/c", "https://uni.edu/art/news" => true
  "https://uni.edu/~a.lee", "https://uni.edu/law"                    => false
  "https://art.edu/", "https://art.edu/news"                         => true
  "https://art.edu/", "https://art.edu.example.com/"                 => false
}
