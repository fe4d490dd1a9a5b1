(def cart_total (items is_member)
  (set (name total) 0)
  (for item (name items)
    (set (name total)
      (+ (name total) (* (field (name item) price) (field (name item) count)))))
  (if (and (name is_member) (> (name total) 100))
    (set (name total) (call discount (name total) (= percent 10))))
  (return (name total)))
